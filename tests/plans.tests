// A plan describes a timeline as data, so that both the package and the model can work it out.
import keyframes { Easing, Timeline }

pub const elements: List<Text> = ["#a", ".list > li:is(.b, .c)::after", `[title="}, {"]`]
pub const properties: List<Text> = ["margin-top", "--x", "--X", "margin", "all"]

pub const values: List<Text> = [
  "0",
  "0px",
  "-12.50%",
  "calc(1em +\n 2px) rgb(0, 0, 0)",
  `"Café; 50% { } \""`,
  `"café; 50% { } \""`,
  "url(data:image/png;base64,AA==)",
]

pub data Edit {
  element: Text,
  property: Text,
  from: Text?,
  to: Text,
  easing: Easing,
  timing_function: Text,
  duration: Duration,
}

pub type Plan =
  | change(Edit)
  | pause(Duration)
  | sequence(List<Plan>)
  | parallel(List<Plan>)
  | stagger(Duration, List<Plan>)
  | add(Plan, Plan, Duration)
  | reverse(Plan)
  | repeat(Plan, Int, Duration)
  | back_and_forth(Plan, Int, Duration)

pub fn build(plan: Plan) -> Timeline {
  match plan {
    :change(e) => keyframes.change(e.element, e.property, e.from, e.to, e.duration, e.easing)
    :pause(duration) => keyframes.pause(duration)
    :sequence(steps) => keyframes.sequence(steps.map(step => build(step)))
    :parallel(steps) => keyframes.parallel(steps.map(step => build(step)))
    :stagger(gap, steps) => keyframes.stagger(gap, steps.map(step => build(step)))
    :add(base, step, offset) => {
      var timeline = build(base)
      timeline.add(build(step), offset)
      timeline
    }
    :reverse(step) => keyframes.reverse(build(step))
    :repeat(step, count, gap) => keyframes.repeat(build(step), count, gap)
    :back_and_forth(step, count, gap) => keyframes.back_and_forth(build(step), count, gap)
  }
}
