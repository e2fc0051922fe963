// The record player, and the news of the week that it's on.
import icons { Icon }
import ../rules/story
import ../speaker { Trouble }
import ../studio
import ../transport

pub view Deck() {
  <div class="deck">
    <button
      class="record plain"
      class.spinning={transport.is_playing_song}
      aria-label={if transport.is_playing_song { "Pause" } else { "Play" }}
      on.click={transport.play_or_pause()}
    >
      <span>
        if transport.is_playing_song {
          <Icon name={icons.pause}/>
        } else {
          <Icon name={icons.play}/>
        }
      </span>
    </button>
    <div class="now">
      <p id="clock" class="caption">
        "Bar {transport.bar + 1} of {studio.song.bars} · "
        "{story.clock(studio.song, transport.song_step)} / {story.clock(studio.song, studio.song.steps())}"
      </p>
      <p id="headline">{story.headline(studio.track, transport.week)}</p>
      <p id="news">{story.news(studio.song, studio.track, transport.week)}</p>
      if speaker.trouble is some(trouble) {
        // Each trouble is a new alert, so that a screen reader announces it.
        <p key={trouble} role="alert" class="danger">{warning(trouble)}</p>
      }
    </div>
  </div>
}

fn warning(trouble: Trouble) -> Text {
  match trouble {
    :unsupported => "This browser won't play the sound. It needs Web Audio, on an https page."
    :not_loaded => "The sound couldn't be loaded. Check your connection and press Play. "
      + "If that doesn't help, reload the page."
    :refused => "The browser won't start the sound just now. Try again."
  }
}
