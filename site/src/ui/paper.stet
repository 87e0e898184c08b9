// Marks and sheets on the screen. The units of these drawings are millimeters.
import ../braille
import ../print/marks { Mark, Sheet }
import ../print/svg { in_mm, points }

pub view Paper(sheet: Sheet, label: Str, children: view(), ...svg) {
  <svg
    class="paper"
    viewBox="0 0 {in_mm(sheet.width)} {in_mm(sheet.height)}"
    role="img"
    aria-label={label}
    ...
  >
    children()
  </svg>
}

pub view Marks(marks: [Mark]) {
  <g class="marks" stroke-linecap="round" stroke-linejoin="round">
    for i, mark in marks key i {
      match mark {
        :stroke(path, thickness) => <polyline
          points={points(path)}
          stroke-width={in_mm(thickness)}
        />
        :fill(corners, ink) => <polygon points={points(corners)} class.flat={ink == :white}/>
        :braille(cells, corner) => {
          for j, dot in braille.dots(cells, corner) key j {
            <circle cx={in_mm(dot.x)} cy={in_mm(dot.y)} r={in_mm(braille.dot_diameter / 2)}/>
          }
        }
      }
    }
  </g>
}
