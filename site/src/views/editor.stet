// The form in which the reader writes traffic of their own.
import ../lesson
import ../rules/custom { latest_ready, longest_name }
import ../rules/draft { Problem, Row, custom_from, name_problem, ready_problem }
import ../rules/wake { Weight }
import ../words { clock }

pub view Editor(on.close) {
  var rows = lesson.traffic.flights.map(flight => Row {
    name: flight.name,
    weight: flight.weight,
    ready: clock(flight.ready),
  })

  // Nothing is marked until the form has been refused. After that, the marks follow the typing.
  var was_refused = false

  fn submit() {
    if custom_from(@rows) is some(custom) {
      on.close()
      lesson.choose(:custom(custom))
    } else {
      @was_refused = true
      focus_first_wrong(@rows)
    }
  }

  <form id="editor" aria-label="Edit this traffic" on.submit={submit()}>
    <p>
      "A name has 1 to {longest_name} letters or digits, and a ready time runs from 0:00 to {clock(latest_ready)}. Rows may be in any order. If two are ready together, the higher one is first."
    </p>
    <div class="fields" aria-hidden="true">
      <span></span><b>"Name"</b><b>"Weight"</b><b>"Ready"</b>
    </div>
    for at, row in @rows key at {
      bad_name = if @was_refused { name_problem(@rows, at) } else { none }
      bad_time = if @was_refused { ready_problem(row) } else { none }

      <div class="fields">
        <span aria-hidden="true">"{at + 1}"</span>
        <Field
          id="name-{at}"
          label="Name {at + 1}"
          text={edit @rows[at].name}
          is_wrong={bad_name is not none}
        />
        <select aria-label="Weight {at + 1}" value={edit @rows[at].weight}>
          for weight in Weight.all { <option value={weight.name}>{weight.label}</option> }
        </select>
        <Field
          id="ready-{at}"
          label="Ready time {at + 1}"
          text={edit @rows[at].ready}
          is_wrong={bad_time is not none}
        />
        if bad_name is some(problem) {
          <small id="name-{at}-problem" class="field-error">{reason(problem)}</small>
        }
        if bad_time is some(problem) {
          <small id="ready-{at}-problem" class="field-error">{reason(problem)}</small>
        }
      </div>
    }
    <div class="toolbar">
      <button class="primary">"Use this traffic"</button>
      <button type="button" on.click={on.close()}>"Cancel"</button>
    </div>
  </form>
}

view Field(id: HtmlName, label: Str, edit text: Text, is_wrong: Bool) {
  <input
    id={id}
    aria-label={label}
    aria-invalid={is_wrong}
    aria-describedby={if is_wrong { "{id}-problem" }}
    autocomplete="off"
    autocapitalize="off"
    spellcheck="false"
    value={edit @text}
  />
}

fn focus_first_wrong(rows: [Row]) {
  for at, row in rows {
    if name_problem(rows, at) is not none { return Window.focus("name-{at}") }
    if ready_problem(row) is not none { return Window.focus("ready-{at}") }
  }
}

fn reason(problem: Problem) -> Text {
  match problem {
    :not_a_name => "A name needs 1 to {longest_name} letters (A to Z) or digits, and nothing else."
    :repeats(row) => "Row {row + 1} has this name too. Capitals don’t make it different."
    :not_a_time => "Write the time as m:ss, like 2:05, with seconds from 00 to 59."
    :too_late => "The latest ready time is {clock(latest_ready)}."
  }
}
