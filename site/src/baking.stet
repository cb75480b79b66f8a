// The latest bake, and its playback. It has its own copy of the cards, which may since have
// changed.
import storage
import ./bench
import ./days { Day }
import ./journal { Journal }
import ./kitchens { Kitchen, Pair }
import ./recipe { first_guess }
import ./schedule { fits }
import ./stages { total_minutes }
import ./timeline { frames_a_step }
import ./trial { Trial, makes_a_win, try_out }

const frame_time = 35ms

live saved = storage.slot("journal", Journal {})
pub live entries = @saved.value.entries

// While a bake is playing, the diary mustn't give away how it ends.
var journal_during_play = Journal {}
live journal_so_far = if @is_playing { @journal_during_play } else { @saved.value }
pub live is_diary_open = @journal_so_far.holds_a_win()
pub live ticks = Day.all.map(day => @journal_so_far.newest_to_meet(day))
pub live is_diary_done = @ticks.all(tick => tick is not none)

var visited = Pair.home
pub var day: Day? = none
pub live pair = @day?.pair else @visited
pub var baked_cards = @saved.value.latest_cards()
var had_won_before_bake = false
var chosen_frame: Int? = none  // This is none at the end of the bake.

// The loaves on show and the check for a win share these, since a trial is slow to make.
live in_january = try_out(@baked_cards, :january)
live in_august = try_out(@baked_cards, :august)

fn trial_in(kitchen: Kitchen) -> Trial? {
  match kitchen {
    :january => @in_january
    :august => @in_august
    else => try_out(@baked_cards, kitchen)
  }
}

pub live trials = @pair.kitchens().filter_map(trial_in)
pub live is_out_of_date = not @trials.is_empty() and @baked_cards != bench.cards
pub live longest_minutes = @trials.map(trial => total_minutes(trial.stages)).max() else 0

pub live is_playing = play.running
pub live tasted: List<Trial> = if @is_playing { [] } else { @trials }

// A bake wins or not, whichever kitchens are showing. Its ending is only shown at home.
pub live is_a_win = makes_a_win(trial_in)
pub live is_ending_shown = @day is none and @pair == :home and not @is_playing and @is_a_win

pub live is_day_met = @day is some(day)
  and not @tasted.is_empty()
  and @tasted.all(it => it.is_her_loaf())
  and @tasted.all(it => fits(it.stages, day))

pub live last_frame = @baked_cards.size * frames_a_step - 1
pub live playhead = @chosen_frame else @last_frame
pub live current_card_id = @chosen_frame.map(frame => @baked_cards[frame / frames_a_step].id)

pub fn visit(chosen: Pair) {
  @day = none
  @visited = chosen
}

pub fn choose(chosen: Day?) {
  @day = chosen
  if chosen is not none { Window.scroll_into_view("kitchens-title") }
}

// The diary can be shut from another tab, too.
task forget_the_day {
  run while not @is_diary_open

  @day = none
}

pub fn bake() {
  // A bake that this one cuts short hasn't been tasted, so the diary goes on waiting.
  if not @is_playing {
    @saved.read_again()
    @journal_during_play = @saved.value
    @had_won_before_bake = @saved.value.holds_a_win()
  }

  stop_playing()
  cards = bench.cards
  @saved.change(it => it.record(cards))
  @baked_cards = cards
  Window.scroll_to("kitchens")
  play(is_watched: not Window.matches_media("(prefers-reduced-motion: reduce)"))
}

pub fn start_again() {
  stop_playing()
  @saved.set(Journal {})
  @baked_cards = []
  visit(:home)
  bench.lay_out(first_guess)
}

// Every bake finishes here, whether it's watched, skipped or never animated.
action play(is_watched: Bool) {
  restart if running

  if is_watched {
    for frame in 0..=@last_frame {
      @chosen_frame = frame
      await sleep(frame_time)
    }
  }

  @chosen_frame = none
  has_diary_opened = not @had_won_before_bake and @saved.value.holds_a_win()

  // The first win's ending is at home. If that win was another tab's, this one stays where it is.
  if has_diary_opened and @is_a_win { visit(:home) }

  // Whichever tab won, the diary opens above the kitchens, and would push them down the page.
  if has_diary_opened { Window.scroll_to("kitchens") }
}

fn stop_playing() {
  play.stop()
  @chosen_frame = none
}

pub fn skip_to_end() { play(is_watched: false) }

pub fn wind_to(frame: Int) {
  stop_playing()
  if 0 <= frame < @last_frame { @chosen_frame = frame }
}
