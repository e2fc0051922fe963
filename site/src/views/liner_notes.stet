// A few words on how the page decides things.
import widgets/shortcuts
import ../commands
import ../rules/arrangement { big_jump }

pub view LinerNotes() {
  <footer aria-label="How it works">
    <div>
      <h3>"How it's measured"</h3>
      <p>
        "A loop earns energy for being busy and for being high. Each column stacks up the loops "
        "that play that week. No. 1 is the fullest mix that your peak can have, unless your marks "
        "force more on some week."
      </p>
    </div>
    <div>
      <h3>"What's promised"</h3>
      <p>
        "Loops come and go only between weeks, and the song has exactly the bars that you ask for. "
        "Rivals never share a week. A climb of {big_jump} places or more gets a fill."
      </p>
    </div>
    <div>
      <h3>"Where the peak is"</h3>
      <p>
        "It's the gold week, under the top of your line. The crowned hook waits for it, and so "
        "does any with an hourglass. If you reach the same height twice, they wait for the second time."
      </p>
    </div>
    <div>
      <h3>"What marks do"</h3>
      <p>
        "A pinned loop plays in that week, one that's kept out doesn't, and the rest are arranged "
        "around them. Marks stay with their bars, and never move the peak. With keys, the arrows "
        "move about the lanes, and Enter marks."
      </p>
    </div>
    <div>
      <h3>"What's set aside"</h3>
      <p>
        "A pin can't play a loop with no notes, or a hook that has to wait. No mark can take the "
        "crowned hook from the peak, and of two rivals' pins the newer wins. Such a mark gets a "
        "dotted edge, and counts again as soon as it can."
      </p>
    </div>
    <div>
      <h3>"Keys"</h3>
      <shortcuts.Sheet commands={commands.all}/>
    </div>
  </footer>
}
