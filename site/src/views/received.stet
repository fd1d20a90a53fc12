// The screen that a friend's link opens.
import icons { Icon }
import ../postcard { Postcard }
import ../saved
import ./play { Play }
import ./shell { Shell }

pub view Received(code: Str) {
  live opened = Postcard.from_code(code)?.puzzle()

  if @opened is some(puzzle) {
    <Play
      key={code}
      puzzle={puzzle}
      kept={saved.from_friends.window(code, puzzle)}
      byline="From a friend"
      on.arrange={saved.record_link(code, value)}
    >
      <a class="button" href="?view=workshop"><Icon name={icons.scissors}/>"Cut a reply"</a>
    </Play>
  } else {
    <Shell title="A torn sign">
      <main class="flow narrow">
        <h1>"This sign was torn on the way"</h1>
        <p>"Part of the link may be missing, so ask your friend to send it again."</p>
        <p><a href="?view=today">"See what your neighbor has put up"</a></p>
      </main>
    </Shell>
  }
}
