// Gathers what the readers keep for printing.
import ./answers { Answer }
import ./peaks { Peak }

pub type Collection { answers: List<Answer> = [], peaks: List<Peak> }

// `peaks` are those before any step.
pub fn Collection.new(take peaks: List<Peak>) -> Collection { Collection { peaks } }

pub locked port Results = Collection { add_answer, add_peaks, finish }

fn Collection.add_answer(edit self, take answer: Answer) { @answers.push(answer) }

fn Collection.add_peaks(edit self, found: [Peak]) { peaks.merge(edit @peaks, found) }

// Returns the answers in the order of their steps, and the peaks.
fn Collection.finish(edit self) -> (List<Answer>, List<Peak>) {
  @answers.sort_by_int(answer => answer.first_step)
  (replace(edit @answers, []), replace(edit @peaks, []))
}
