// Counts a plan's mistakes, for Check. It's given only the clues, so in Roll your own it can't give
// the real heights away. With the child's notebook, those are the only fitting track.
import ./clues { Clues }
import ./marks { is_plan_of }
import ./ranges { Range, Ranges }
import ./search { Search }
import ./track { Post }

// All that Check tells the player.
pub type Finding = blank_plan | mistakes(count: Size)

pub fn check_plan(clues: Clues, plan: Ranges) -> Finding {
  require is_plan_of(plan, clues.track)

  if plan == Ranges.open(clues.track) { return :blank_plan }
  search = Search(clues)
  :mistakes(clues.track.posts().count(post => not could_be_right(post, plan.at(post), search)))
}

fn could_be_right(post: Post, range: Range, search: Search) -> Bool {
  for height in range.low..=range.high {
    if search.could_be(post, height) { return true }
  }

  false
}

pub fn Finding.sentence(self) -> Text {
  match self {
    :blank_plan => "Nothing to check yet."
    :mistakes(0) => "No mistakes so far."
    :mistakes(1) => "1 post has a mistake."
    :mistakes(count) => "{count} posts have mistakes."
  }
}
