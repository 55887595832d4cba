// All that a preview says. It depends only on the two books, and not on how the change is made.
import ./book { Book }
import ./impact { Impact, impact_of }
import ./problems { Problem, problems_only_in }
import ./spared { Spared, spared_by_other_routes }

pub data Preview {
  before: Book,
  after: Book,
  impact: Impact,
  spared: Spared,
  caused: List<Problem>,
  mended: List<Problem>,
}

pub fn preview_of(before: Book, after: Book) -> Preview {
  Preview {
    before,
    after,
    impact: impact_of(before, after),
    spared: spared_by_other_routes(before, after),
    caused: problems_only_in(after, before),
    mended: problems_only_in(before, after),
  }
}
