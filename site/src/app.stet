// Melodies in the Stripes: a xylophone duet in which the ear finds tunes that nobody plays.
import widgets/toasts
import ./keyboard
import ./recorder
import ./rules/audition
import ./rules/duet { Duet }
import ./rules/playback { Playback }
import ./session
import ./session/performance
import ./session/replay
import ./sound/speaker { Speaker, WebSpeaker }
import ./spotlight
import ./views/chooser { Chooser }
import ./views/coach { Coach }
import ./views/guide { Story, Welcome }
import ./views/hide { Hide, Preview }
import ./views/parts { Parts }
import ./views/silence { SilenceNotice }
import ./views/stage { Sight, Stage, WindowSight }
import ./views/takes { PlayShared, TakeBadge, Takes }
import ./views/transport { Transport }
import ./views/tune_picker { TunePicker }
import ./views/xylophone { Pad, Xylophone }

with Speaker = WebSpeaker {}, Sight = WindowSight {}

// No handler or task can add or sound a note, except through these, whose claims say which note.
claim never uses Duet.strike except [session.tap]
claim never uses Duet.advance except [performance.catch_up, audition.stripes_of]
claim never uses performance.perform except [session.tap, performance.catch_up]
claim never uses Playback.advance except [replay.catch_up]
claim never uses replay.perform except [replay.catch_up]
claim never uses Speaker.strike except [performance.perform, replay.perform]

// Nor can one turn a note up or down, except as the mix says.
claim never uses Speaker.set_gain except [spotlight.rebalance]

// Nor can one silence a note, except by leaving a take.
claim never uses Speaker.withdraw except [session.leave_take]

// The recorder hears of no note but those that the duet sounds.
claim never uses recorder.hear except [performance.perform]

view Page() {
  <main class="dark" on.keydown={keyboard.key_down(event)} on.keyup={keyboard.key_up(event)}>
    <header><h1>"Melodies in the Stripes"</h1><TunePicker/></header>
    if not session.has_sound {
      <p class="alert warning" role="alert">
        "This browser can't make sound, but you can still watch the stripes."
      </p>
    } else if session.is_playing {
      <SilenceNotice/>
    }
    <Coach/>
    <div class="pair">
      <Stage>
        if session.has_begun { <Hide/> } else { <Preview/><Welcome/> }
        <TakeBadge/>
        <PlayShared/>
      </Stage>
      <Chooser/>
    </div>
    <div class="pair"><Xylophone/><Pad/></div>
    <Transport/>
    <Takes/>
    <Parts/>
    <Story/>
    <toasts.ToastList/>
  </main>
}
