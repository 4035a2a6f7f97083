// Helpers for the tests that read a whole list.
import ./angles { Unit }
import ./frames { Frame }
import ./lists
import ./positions { Target }
import ./sky

// The targets or the reasons for holding the list, with " / " between them.
pub fn shown(text: Str, clarified: Unit? = none, chosen: Frame? = none) -> Text {
  match lists.read(text, clarified, chosen) {
    :accepted(targets, _) => targets.map(target => shown_target(target)).join(" / ")
    :held(reasons) => "held: {reasons.join(" / ")}"
  }
}

fn shown_target(target: Target) -> Text {
  position = target.position
  "{target.line} {target.name} {sky.ra_text(position.ra)} {sky.dec_text(position.dec)}"
}

pub const either = "held: its right ascensions could equally be in hours or degrees"

// The targets of a list, or none if it's held.
pub fn targets_of(list: Str, clarified: Unit?, chosen: Frame?) -> List<Target>? {
  if lists.read(list, clarified, chosen) is :accepted(targets, _) { targets } else { none }
}

// Each target's frame, or the reasons for holding the list.
pub fn frames_in(text: Str, chosen: Frame? = none) -> Text {
  :accepted(targets, _) = lists.read(text, none, chosen) else return shown(text, none, chosen)
  targets.map(target => target.written_in.label).join(" ")
}

// Expects the list to be held for that line, and to take its frame from any option.
pub fn expect_doubt(list: Str, blamed: Int) {
  for unit in [none, Unit.degrees] {
    expect shown(list, unit).starts_with("held: line {blamed}: ")
  }

  for frame in Frame.all { expect frames_in(list, frame) == frame.label }
}
