// The mark of a tower's own mason. Anyone can join under any name, but a name is only ever plain
// text, so the mark is a filled badge with an icon, and a screen reader announces it as a picture.
import icons { Icon }

pub view MasonsMark() {
  <span class="badge masons-mark" role="img" aria-label="Master mason">
    <Icon name={icons.drafting_compass}/>"Master mason"
  </span>
}
