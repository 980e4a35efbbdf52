// Prints a web page whose title fades in, and whose cards then slide in one by one.
import keyframes { Timeline, change, parallel, pause, sequence, stagger }

const page: Str = embed "page.html"

fn fade_in(element: Str) -> Timeline { change(element, "opacity", from: "0", to: "1", 400ms) }

fn fade_out(element: Str) -> Timeline { change(element, "opacity", from: "1", to: "0", 400ms) }

fn slide_in(element: Str) -> Timeline {
  overshoot = keyframes.Easing.cubic_bezier(0.34, 1.56, 0.64, 1.0)
  parallel([
    fade_in(element),
    change(element, "translate", from: "0 3rem", to: "0 0", 600ms, overshoot),
  ])
}

fn main() {
  // The two lines of the heading have identical tracks, so they share a definition.
  heading = ["#title", "#subtitle"]
  cards = [1, 2, 3].map(n => ".card:nth-child({n})")

  intro = sequence([
    parallel(heading.map(line => fade_in(line))),
    stagger(150ms, cards.map(card => slide_in(card))),
    pause(2300ms),
    fade_out("main"),
  ])

  Console.print(page.replace("/* animation */", intro.css("intro", repeat: :forever)))
}
