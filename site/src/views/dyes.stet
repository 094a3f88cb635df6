// Small ways to show which dyes something holds.
import ../rules/dye { Mix }

pub fn shares_of(mix: Mix) -> List<Text> {
  if mix.total() == 0 { return ["no dye"] }
  mix.dyes().map(dye => {
    percent = mix.percent(dye)
    if percent == 0 { "a trace of {dye.name}" } else { "{percent}% {dye.name}" }
  })
}

pub fn describe(mix: Mix) -> Text { shares_of(mix).join(", ") }

// A bar that's divided among the dyes, in proportion.
pub view DyeBar(mix: Mix) {
  <span class="dye-bar" aria-hidden="true">
    for dye in mix.dyes() {
      <span style.flex-grow={mix.amount(dye)} style.background-color="{dye.color}"></span>
    }
  </span>
}
