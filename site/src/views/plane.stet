import ../rules/wake { Weight }

// An aircraft from above, flying left. Its size and color come from its weight's class.
pub view Plane(weight: Weight) {
  <svg class="plane weight-{weight.name}" viewBox="-50 -50 100 100" aria-hidden="true">
    <path d={half_outline(weight)}/>
    <path d={half_outline(weight)} transform="scale(1 -1)"/>
  </svg>
}

// One side of the aircraft: its body, wing and tail, and then its engines or its propeller.
table half_outline(weight: Weight) -> Literal {
  :light  => "M-38 0Q-38 6-28 6L-21 7-20 46Q-13 50-7 46L-4 7 26 2 28 18 36 18 38 0ZM-42 0V13H-40V0Z"
  :medium => "M-48 0Q-45 5-34 5H-14L10 44H16L6 14V5L30 4 42 18H47L43 3 47 0ZM-17 13V19H-4V13Z"
  :heavy  => "M-50 0Q-46 6-34 6H-17L16 48H21L6 16 5 6 30 4 43 19H48L44 3 49 0ZM-19 14V22H-2V14Z"
  :super  => "M-48 0Q-46 7-33 7H-21L15 50H22L8 19 6 7 27 5 42 22H48L43 4 48 0ZM-20 15V22H-4V15ZM-8 29V36H7V29Z"
}
