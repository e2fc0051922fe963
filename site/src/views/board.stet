// The chart and the lanes, on one time line.
import icons { Icon }
import ../rules/instruments { Role }
import ../rules/loops { max_loops }
import ../rules/story
import ../selection
import ../studio
import ../transport
import ./careers { Careers }
import ./chart { Chart }
import ./lanes { Lanes }
import ./mark_tools { MarkTools }
import ./weeks { Weeks }

pub view Board() {
  <section class="board sheet-of-paper" aria-label="The chart">
    <header>
      <h2>"The chart"</h2>
      <p id="career">{story.career(studio.song, studio.track)}</p>
      <p class="legend">
        <span class="wished">"Your wish"</span><span class="measured">"Measured energy"</span>
      </p>
    </header>
    <div class="timeline">
      <div class="beside">
        <div class="margin">
          <p class="invitation"><Icon name={icons.pencil}/>"Drag across the chart to draw"</p>
          <Careers/>
        </div>
        <Chart/>
      </div>
      <div class="beside">
        <p class="caption unit">"Weeks of {studio.song.phrase_bars} bars"</p>
        <Weeks/>
      </div>
      <Lanes/>
      <Playhead/>
    </div>
    <MarkTools/>
    <NewLoops/>
  </section>
}

view Playhead() {
  live percent = min(100.0, transport.position * 100.0 / F64(studio.song.steps()))

  <div class="runway">
    if @percent > 0.0 { <div id="playhead" style.left="{@percent}%"></div> }
  </div>
}

view NewLoops() {
  live is_full = studio.song.free_slot() is none

  <footer>
    <p class="caption">
      if @is_full { "{max_loops} loops is the limit" } else { "Add a loop" }
    </p>
    for role in Role.all {
      <button
        class="small role-{role.name}"
        aria-label="Add a {role.name} loop"
        disabled={@is_full}
        on.click={selection.add_loop(role)}
      >
        <Icon name={icons.plus}/>
        {role.label}
      </button>
    }
    <p class="muted hint">"Click a loop's name to edit it below."</p>
  </footer>
}
