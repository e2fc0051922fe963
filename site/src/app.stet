import browser
import widgets/dialog
import widgets/toasts
import widgets/tooltips
import ./commands
import ./double_clicks
import ./selection
import ./speaker { AsReported, Monitor }
import ./views/board { Board }
import ./views/deck { Deck }
import ./views/editor { Editor }
import ./views/liner_notes { LinerNotes }
import ./views/settings { Settings }
import ./views/toolbar { Toolbar }

with Monitor = AsReported {}

// A field hands in its text when the focus leaves it, which doesn't happen if the whole page goes.
task keep_typing {
  loop {
    await Window.wait_for(["pagehide"])
    for (id, _) in Window.find(".fields input:focus", "id") { Window.report_change(id) }
  }
}

view Page() {
  <main class="light" on.keydown={commands.press(event)} on.mount={double_clicks.guard(element)}>
    <header>
      <h1>"Draw a " <em>"hit’s"</em> " career"</h1>
      <p>"Four good bars and no song? Draw its climb up the chart."</p>
      <Toolbar/>
    </header>
    <div class="controls"><Deck/><Settings/></div>
    <Board/>
    if selection.part is some(part) {
      <section id="editor" class="sheet-of-paper" aria-label="Loop editor">
        <Editor key={part.slot} part={part}/>
      </section>
    }
    <LinerNotes/>
    <tooltips.Tooltips/>
    <toasts.ToastList/>
    <dialog.ConfirmDialog/>
  </main>
}
