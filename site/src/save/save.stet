// The season as it's kept in the browser. It's saved after every move, and every tab shares it.
import storage
import widgets/toasts
import ../game
import ../rules/season { Season }

part notice

var first_season = new_season()

live saved = storage.slot("reef-wash", @first_season, on.outside_change: game.give_way())

pub live season = @saved.value

fn new_season() -> Season { Season(u32.wrap(Random.below(1 << 32))) }

type NoChange {}

// A press that changes nothing isn't a move, so it mustn't be saved. The slot would save it if it
// had no season yet, but it saves nothing when the change fails.
pub fn make_move(move: pure fn(edit Season)) {
  @saved.change(it => {
    before = it
    move(edit it)
    if it == before { fail NoChange {} }
  }) catch NoChange(_) {}
}

pub fn replace_season() { @saved.set(new_season()) }

// A browser may freeze a hidden tab, which then misses the other tabs' moves.
task catch_up {
  loop {
    await Window.wait_for(["visibilitychange"])
    @saved.read_again()
  }
}
