// A drawing of each kind of clothes, on its hanger.
import ../clothes { Kind }

pub view Garment(kind: Kind) {
  <svg
    viewBox="0 0 64 68"
    width="72"
    aria-hidden="true"
    stroke-linecap="round"
    stroke-linejoin="round"
  >
    <path d="M28 5a4 4 0 1 1 4 4v3L15 19h34L32 12" fill="none" stroke="#9a8468" stroke-width="1.6"/>
    <path d={outline(kind)} fill={cloth(kind)}/>
    <path d={seams(kind)} fill="none" stroke="black" stroke-opacity="0.35" stroke-width="1.2"/>
  </svg>
}

table cloth(kind: Kind) -> Literal {
  :coat    => "#c4955a"
  :sweater => "#6f9a76"
  :boots   => "#96603f"
  :jeans   => "#5479a6"
  :shirt   => "#93bccb"
  :bag     => "#a85560"
  :dress   => "#df7f66"
  :shorts  => "#d4b24f"
}

table outline(kind: Kind) -> Literal {
  :coat    => "M26 13L15 18L8 48l7 1l4-17l-2 34h30l-2-34l4 17l7-1l-7-30l-11-5l-6 3z"
  :sweater => "M26 14L14 18L6 48l7 2l6-19v23h26V31l6 19l7-2l-8-30l-12-4q-6 5-12 0z"
  :boots   => "M16 19h13v39H5q-1-7 12-11zM48 19H35v39h24q1-7-12-11z"
  :jeans   => "M19 19h26l3 47H36l-4-31l-4 31H16z"
  :shirt   => "M26 13L14 18L7 31l8 4l4-6v25q13 5 26 0V29l4 6l8-4l-7-13l-12-5l-6 3z"
  :bag     => "M13 32h8q0-18 11-18t11 18h8l3 26H10zM24 32h16q0-15-8-15t-8 15z"
  :dress   => "M25 14l-4 2l4 17l-13 30q20 6 40 0L39 33l4-17l-4-2q-7 10-14 0z"
  :shorts  => "M18 19h28l5 26l-16 3l-3-12l-3 12l-16-3z"
}

table seams(kind: Kind) -> Literal {
  :coat    => "M26 13l-3 8l9 10l9-10l-3-8M32 16v50M19 41h26M22 49h5M37 49h5"
  :sweater => "M19 50h26M20 30l4-4l4 4l4-4l4 4l4-4l4 4M8 45l6 2M56 45l-6 2"
  :boots   => "M16 24h13M35 24h13M6 55h23M35 55h23"
  :jeans   => "M19 23h26M32 23v11M19 30q6 0 6-7M45 30q-6 0-6-7M17 62h11M36 62h11"
  :shirt   => "M26 13l1 8l5-5l5 5l1-8M32 16v40M36 27h5v5h-5z"
  :bag     => "M13 38l19 8l19-8M32 44v5"
  :dress   => "M25 33h14M28 37l-5 26M36 37l5 26"
  :shorts  => "M18 23h28M32 23v12M14 41l16 3M50 41l-16 3"
}
