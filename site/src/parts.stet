// Small things that several screens draw.
import icons { Icon }
import locale
import ../../src/shown { ShownDevice, ShownInterview, Signature }

pub fn whereabouts(device: ShownDevice) -> Text { device.place?.name else "Lost" }

pub fn signed(signature: Signature) -> Text {
  "{signature.name}, {locale.moment_date(signature.at)}"
}

// Two lamps, one of which lights for each place that has a checked copy.
pub view Lamps(interview: ShownInterview) {
  live lit = interview.checked_places

  <span
    class="lamps"
    class.both={@lit == 2}
    role="img"
    aria-label="Checked in {@lit} of 2 places"
    data-tip="Checked in {@lit} of 2 places"
  >
    for lamp in 0..2 { <span class="lamp" class.lit={lamp < @lit}></span> }
  </span>
}

pub view Needs(interview: ShownInterview) {
  for i, step in interview.needs key i {
    <p class="need">
      <Icon name={if step.need is :listen(_) { icons.headphones } else { icons.copy_plus }}/>
      <span>{step.text}</span>
    </p>
  }
}
