import ./views/board { Board }

view Page() {
  <main>
    <section>
      <h2>"You have the runway"</h2>
      <Board/>
    </section>
  </main>
}
