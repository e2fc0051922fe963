// The buttons that draw a ready-made curve.
import ../rules/careers { Career }
import ../rules/curve { points, top_level }
import ../studio
import ../transport
import ./chart { outline }

pub view Careers() {
  <div class="careers" role="group" aria-label="Ready-made careers">
    <p class="caption">"Or borrow a career"</p>
    for career in Career.all {
      <button
        class="plain"
        aria-pressed={studio.song.curve == career.curve()}
        on.click={borrow(career)}
      >
        <svg viewBox="0 0 {points} {top_level}" aria-hidden="true">
          <polyline points={outline(career.curve())}/>
        </svg>
        {career.label}
      </button>
    }
  </div>
}

fn borrow(career: Career) {
  studio.change(song => song.curve = career.curve())
  transport.play_from(0)
}
