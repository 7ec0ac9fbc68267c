// What the lens has to say about a kernel's marks, and its quiz on when they began.
import ../rules/cells { Cell, Round }
import ../rules/skin { Skin }
import ../words/kernels

pub type Focus =
  | whole_kernel
  | reading(jump: Cell)
  | asking(jump: Cell)
  | answered(jump: Cell, guess: Round)

pub fn Focus.jump(self) -> Cell? {
  match self {
    :whole_kernel => none
    :reading(jump) | :asking(jump) | :answered(jump, _) => jump
  }
}

// The mark that the quiz is asking about, or has just had an answer for.
pub fn Focus.quizzed(self) -> Cell? {
  if self is :asking(jump) | :answered(jump, _) { jump } else { none }
}

pub view Reading(skin: Skin, focus: Focus, on.quiz, on.guess: Round, on.rewind: Cell) {
  <div id="reading" class="reading" tabindex="-1">
    <p class="story" role="status">
      match focus {
        :whole_kernel => {
          {kernels.census(skin)}
          if not skin.jumps.is_empty() { " Choose any mark to read it." }
        }
        :reading(jump) => "{kernels.story_of(jump)}"
        :asking(
          _
        ) => "In which round did the outlined mark’s blocker jump? Its cells are what count: one for round 10, and twice as many for each round earlier."
        :answered(jump, guess) => {
          <b>{kernels.feedback(jump, guess)}</b>
          " {kernels.story_of(jump)}"
        }
      }
    </p>
    <div class="choices">
      if focus is :asking(_) {
        for round in 0..=cells.rounds {
          <button class="small round" aria-label="Round {round}" on.click={on.guess(round)}>
            "{round}"
          </button>
        }
      } else if not skin.jumps.is_empty() {
        <button class="small" on.click={on.quiz()}>"Test my eye"</button>
        if focus.jump() is some(jump) {
          <button class="small" on.click={on.rewind(jump)}>"Rewind to that jump"</button>
        }
      }
    </div>
  </div>
}
