// A small picture of each crop, as a body in the crop's own color and some greenery over it.
import ../rules/catalog { Crop }

pub view Glyph(crop: Crop) {
  <svg class="crop-picture" data-crop={crop} viewBox="0 0 24 24" aria-hidden="true">
    <path class="body" d={body(crop)}/>
    <path class="greens" d={greens(crop)}/>
  </svg>
}

table body(crop: Crop) -> Str {
  :tomato   => "M12 7C6 4 2 9 2.5 14S8 22 12 22s9-3 9.5-8S18 4 12 7Z"
  :pepper   => "M12 7C7 4 4 7 5 13s2 10 5 8q2 2 4 0c3 2 4-2 5-8s-2-9-7-6Z"
  :corn     => "M12 1C8 1 7.5 9 8 14s2 8 4 8 3.5-3 4-8S16 1 12 1Z"
  :squash   => "M12 4C8 4 9 9 8 12c-5 5-2 11 4 11s9-6 4-11c-1-3 0-8-4-8Z"
  :melon    => "M2 8h20a10 10 0 0 1-20 0Z"
  :cucumber => "M3 21c-3-4 4-6 7-10s5-10 9-7-1 9-4 12-9 8-12 5Z"
  :bean     => "M9 4C4 9 4 17 9 23c-1-6-1-12 2-18Zm4 1c-1 7 2 13 8 16-4-5-5-10-5-16Z"
  :potato   => "M3 16C1 10 8 8 11 6s9-2 11 3-4 9-8 10-9 2-11-3Z"
  :carrot   => "M2 22C3 18 8 8 12 8s5 3 4 6S6 21 2 22Z"
  :beet     => "M12 9c-9 0-9 9-2 11l2 4 2-4c7-2 7-11-2-11Z"
  :cabbage  => "M12 3a9.5 9.5 0 1 0 .01 0Z"
  :pea      => "M2 20C2 10 10 4 20 5c1 10-7 17-18 15Z"
}

table greens(crop: Crop) -> Str {
  :tomato   => "M12 8V3m0 5L7 7m5 1 5-1m-5 1-3 3m3-3 3 3"
  :pepper   => "M12 7q0-4 3-5M9 7q3 2 6 0"
  :corn     => "M12 22C6 21 7 14 4 11m8 11c6-1 5-8 8-11m-8 11q-1-5-4-8m4 8q1-5 4-8"
  :squash   => "M12 5V1.5m0 2q3-2 5 0"
  :melon    => "M1.5 8a10.5 10.5 0 0 0 21 0"
  :cucumber => "M19 4l2-2M7 18h.01M11 14h.01M15 9h.01"
  :bean     => "M10 4.5q2-3 4.5.5M12 3V1"
  :potato   => "M15 6q0-3 3-4M8 14h.01M14 14h.01M17 10h.01"
  :carrot   => "M15 9l1-7m-1 7 6-6m-6 6 7-1"
  :beet     => "M12 9V1m0 8Q10 4 6 3m6 6q2-5 6-6"
  :cabbage  => "M4 8q9 2 8 13M20 8q-6 1-8 6M9 9q2-4 7-4"
  :pea      => "M20 5l2-3M7.5 16a1 1 0 1 0-.01 0m4-3.2a1 1 0 1 0-.01 0m4-3.2a1 1 0 1 0-.01 0"
}
