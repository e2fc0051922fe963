import widgets/dialog
import widgets/toasts
import widgets/tooltips
import ./views/liner_notes { LinerNotes }
import ./selection
import ./views/editor { Editor }
import ./views/settings { Settings }
import ./views/deck { Deck }
import ./commands
import ./views/toolbar { Toolbar }
import ./views/board { Board }

view Page() {
  <main class="light" on.keydown={commands.press(event)}>
    <header>
      <h1>"Draw a " <em>"hit’s"</em> " career"</h1>
      <p>"Four good bars and no song? Draw its climb up the chart."</p>
      <Toolbar/>
    </header>
    <div class="controls"><Deck/><Settings/></div>
    <Board/>
    if selection.part is some(part) {
      <section id="editor" class="sheet-of-paper" aria-label="Loop editor">
        <Editor key={part.slot} part={part}/>
      </section>
    }
    <LinerNotes/>
    <tooltips.Tooltips/>
    <toasts.ToastList/>
    <dialog.ConfirmDialog/>
  </main>
}
