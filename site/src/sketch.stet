// A sprig in bud, flower or fruit. It's in pencil until its stage is drawn, and then in color.
import ../../share/description { Color }
import ../../share/season { Stage }

pub view Sketch(stage: Stage, color: Color, is_painted: Bool) {
  <svg
    class="sketch petals-{color.name}"
    class.painted={is_painted}
    viewBox="0 0 120 150"
    aria-hidden="true"
  >
    <path class="stem" d="M54 146C64 120 54 88 60 52"/>
    <g transform="translate(58 126) rotate(-52)"><Leaf/></g>
    <g transform="translate(58.5 108) rotate(56) scale(-0.85 0.85)"><Leaf/></g>
    match stage {
      :bud => <Buds/>
      :flower => <Blossom/>
      :fruit => <Fruits/>
    }
  </svg>
}

view Leaf() {
  <path class="leaf" d="M0-5C-15-16-11-37 3-50C13-34 14-17 0-5Z"/>
  <path class="vein" d="M0 0Q-1-24 3-46M0-12l-7-8M0-16l7-8M0-22l-6-8M1-26l6-8M1-32l-4-6"/>
}

view Buds() {
  <path class="stem" d="M58 88Q64 72 80 62"/>
  <g transform="translate(60 54) rotate(3)"><Bud/></g>
  <g transform="translate(79 63) rotate(42) scale(0.6)"><Bud/></g>
}

view Bud() {
  <path class="petal" d="M0-2C-16-10-10-30 1-40C11-29 15-10 0-2Z"/>
  <path class="vein" d="M1-40C-4-28-2-18 6-10"/>
  <path class="leaf" d="M0 1C-11-2-13-13-13-22Q-7-12-3-10L0-21L3-10Q8-12 13-22C13-12 10-2 0 1Z"/>
}

view Blossom() {
  <g transform="translate(60 44)">
    for petal in 0..5 {
      <g transform="rotate({petal * 72 + 8})">
        <path class="petal" d="M0 0C-22-14-21-38-4-35L0-32L4-35C21-38 22-14 0 0Z"/>
        <path class="vein" d="M0-14V-25M-4-14l-3-8M4-14l3-8"/>
      </g>
    }
    for stamen in 0..12 {
      <circle class="pollen" cy="-9" r="1.4" transform="rotate({stamen * 30})"/>
    }
    <circle class="pollen" r="5"/>
  </g>
}

view Fruits() {
  <path class="stem" d="M58 86Q64 68 79 61M58 78Q54 66 42 60"/>
  <g transform="translate(60 53) rotate(4)"><Fruit/></g>
  <g transform="translate(78 62) rotate(52) scale(0.85)"><Fruit/></g>
  <g transform="translate(43 61) rotate(-50) scale(0.75)"><Fruit/></g>
}

view Fruit() {
  <path class="leaf" d="M-3-29l-5-8 6 3 2-7 2 7 6-3-5 8Z"/>
  <ellipse class="berry" cy="-15" rx="11.5" ry="15"/>
  <path class="vein" d="M-4-24Q-9-18-7-11"/>
}
