import sim { always }
import test_tabs { BrowserTab, css, open_tab, wait }
import ./helpers/fake_speaker {
  FakeSpeaker, behind_gain, even_gain, forward_gain, has_forward, heard, latest_gains,
}
import ./helpers/openers { open_playing }
import ./helpers/readers { dots, dots_by_stripe, score, speed, stripe_names }
import ./helpers/sessions { Step, end_run, open_session, take_step }

with test_tabs, Speaker = FakeSpeaker {}

test "the phantoms are listed with each player's share of their notes" {
  tab = open_playing()
  wait(1700ms)
  expect stripe_names(tab) == ["High phantom", "Low phantom"]
  expect tab.texts(css(".choice .tally")) == ["3 partner's", "2 yours", "3 partner's", "4 yours"]
  expect tab.texts(css(".choice kbd")) == ["1", "2"]
}

test "a phantom becomes the partner's own stripe once her notes have left it" {
  tab = open_playing()
  wait(2s)
  expect tab.texts(css(".about")) == List.filled(2, "Neither of you is playing this")
  tab.click("Play my part for me")
  wait(5200ms)
  expect stripe_names(tab) == ["High stripe", "Low stripe"]
  expect tab.texts(css(".about")) == List.filled(2, "Your partner alone")
}

test "one tap doesn't make a phantom of the partner's stripe" {
  set_time_limit(120s)
  tab = open_tab("/")
  tab.set_frame_rate(20)
  tab.type("Speed", "540")
  tab.click("Play")
  always(
    () => tab.count(css(".phantom")) == 0 and not tab.has_text(css(".coach"), "A phantom!"),
    () => {
      wait(6s)
      tab.press("k")
      wait(1s)
      expect stripe_names(tab) == ["High stripe", "Low stripe"]
      expect tab.texts(css(".about")) == ["Mostly your partner", "Your partner alone"]
      wait(5s)
    },
  )
}

test "a phantom is mostly the partner's once she has stopped for a while" {
  set_time_limit(120s)
  tab = open_playing(frame_rate: 20)
  wait(8s)
  tab.click("Play my part for me")
  wait(4s)
  expect stripe_names(tab) == ["High stripe", "Low stripe"]
  expect tab.texts(css(".about")) == List.filled(2, "Mostly your partner")
}

test "a stripe that she fills with her own notes is mostly hers" {
  tab = open_tab("/")
  for key in ["k", "k", "k"] { tab.press(key) }

  wait(400ms)
  expect stripe_names(tab) == ["Single stripe"] and tab.texts(css(".about")) == ["Mostly you"]
}

test "each tune keeps its phantoms at every moment while both parts are played" {
  set_time_limit(120s)
  (title, count) = each(("Waterhole", 2), ("Tall grass", 2), ("Gallop", 2), ("Three foals", 3))
  tab = open_playing(tune: title, speed: 480, frame_rate: 20)
  wait(5s)
  always(() => tab.count(css(".choice .phantom")) == count, () => wait(14s))
}

test "slowing down joins the phantoms into one stripe" {
  tab = open_playing()
  wait(2s)
  tab.type("Speed", "120")
  wait(20s)
  expect stripe_names(tab) == ["Single stripe"]
}

test "a chosen stripe stays forward while she plays on, until it's let go" {
  set_time_limit(120s)
  tab = open_tab("/")
  tab.type("Speed", "500")
  tab.key_down("space")
  wait(2s)
  tab.click("High phantom")
  wait(6s)
  expect has_forward(40, bar => bar > 4)
  expect tab.attribute("High phantom", "aria-pressed") == "true"

  tab.press("2")
  expect has_forward(5, bar => bar <= 4)
  tab.press(each("2", "escape"))
  expect latest_gains(5).all(((_, gain)) => gain == even_gain)
}

test "each of three phantoms comes forward by its digit" {
  (digit, name, bars) = each(("1", "High", [8, 9]), ("2", "Middle", [4, 5]), ("3", "Low", [0, 1]))
  tab = open_session()
  wait(2s)
  tab.press(digit)
  expect tab.attribute("{name} phantom", "aria-pressed") == "true"
  expect has_forward(6, bar => bars.has(bar))
}

test "a waiting note comes forward when her tap draws it into the chosen stripe" {
  tab = open_tab("/")
  for key in ["f", "f", "f", "f"] { tab.press(key) }

  tab.press("1")
  wait(350ms)
  expect latest_gains(1) == [(7, behind_gain)]
  tab.press("h")
  expect latest_gains(2) == [(7, forward_gain), (5, forward_gain)]
}

test "a note begins at the right loudness, and isn't just turned down afterward" {
  tab = open_playing()
  tab.click("You")
  wait(700ms)
  expect Speaker.strike.calls.map(call => call.args.gain)
    == [behind_gain, forward_gain, behind_gain, forward_gain]
  expect tab.count(css(".dot.partner.behind")) == 2 and tab.count(css(".dot.you.behind")) == 0
}

test "the same notes sound at the same times, whatever is highlighted" {
  tab = open_playing()
  wait(1700ms)
  for choice in ["High phantom", "Low phantom", "Partner", "You", "You"] {
    tab.click(choice)
    wait(280ms)
  }

  bars = [7, 1, 1, 8, 2, 2, 9, 1, 8, 7, 0, 0, 7, 1, 1, 8, 2, 2, 7, 1, 6, 6, 0, 0]
  expect heard() == List.filled_by(24, i => (120 * i, bars[i]))
}

test "her taps strike the bars that she asks for, whatever is highlighted" {
  tab = open_tab("/")
  tab.click("Speed up as I play")
  tab.press("g")
  tab.click(each("Single stripe", "Partner", "You"))
  wait(800ms)
  tab.press("space")
  wait(30ms)
  tab.press("k")
  expect tab.count(css(".chooser [aria-pressed=true]")) == 1
  expect heard() == [(0, 4), (400, 7), (800, 1), (830, 7)]
}

type Choice = by_digit(Digit) | in_the_list | partner | you | escape
type Digit = Int where 1 <= it <= 3
type Script = List<(Choice, Step)> where it.size <= 6

data Outcome { struck: List<(Int, Int, Int)>, drawn: List<List<Text>>, speed: Text, score: Text }

fn choose(tab: BrowserTab, choice: Choice) {
  match choice {
    :by_digit(digit) => tab.press("{digit}")
    :in_the_list => tab.press_in(css(".choice:nth-of-type(1)"), "enter")
    :partner => tab.click("Partner")
    :you => tab.click("You")
    :escape => tab.press("escape")
  }
}

fn play_through(script: Script, is_highlighting: Bool) -> Outcome {
  opened = Clock.now()
  earlier = Speaker.strike.calls.size

  // Each run has its own browser, since a browser keeps the bars that she writes.
  tab = open_session(browser: if is_highlighting { "second" } else { "first" })
  wait(1s)
  for (choice, step) in script {
    if is_highlighting { choose(tab, choice) }
    take_step(tab, step)
  }

  outcome = Outcome {
    struck: Speaker.strike.calls[earlier..].map(
      call => (call.args.id, call.args.at, Int(call.args.bar))
    ),
    drawn: dots_by_stripe(tab),
    speed: speed(tab),
    score: score(tab),
  }

  end_run(tab, opened)
  outcome
}

test "any session has the same notes and stripes with highlights as without" (script: Script) {
  set_time_limit(120s)
  plain = play_through(script, false)
  expect not plain.struck.is_empty()
  expect play_through(script, true) == plain
}

test "a stripe can be chosen on the hide, and in a pause that plays nothing" {
  tab = open_playing()
  wait(1050ms)
  tab.press("p")
  tab.click(css(".stripe:nth-of-type(1) .dot:nth-of-type(1)"))
  wait(1s)
  expect dots(tab, ".forward") == ["96,118", "182.4,85", "268.8,52"]
  expect tab.count(css(".stripe.behind")) == 1 and heard().size == 7
}

test "choosing a stripe on the hide doesn't disturb the notes" {
  tab = open_playing()
  wait(1050ms)
  tab.fire_event(css(".stripe:nth-of-type(2)"), "pointerdown")
  wait(650ms)
  expect tab.attribute("Low phantom", "aria-pressed") == "true"
  bars = [7, 1, 1, 8, 2, 2, 9, 1, 8, 7, 0, 0]
  expect heard() == List.filled_by(12, i => (120 * i, bars[i]))
}

test "when the chosen stripe ends, the nearest one comes forward" {
  tab = open_playing()
  wait(1640ms)
  tab.press("p")
  for key in ["a", "a", "a", "a", "f"] { tab.press(key) }

  expect tab.texts(css(".about"))[1] == "You alone"
  tab.click("Middle stripe")
  wait(1s)
  expect latest_gains(5).all(((_, gain)) => gain == behind_gain)
  wait(1s)
  expect has_forward(5, bar => bar <= 4)
}
