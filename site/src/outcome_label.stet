import icons { Icon }
import ../../share/design { Outline }
import ../../share/outcomes { Answer, Outcome }

// An outcome in few words. A screen reader hears "Goes to" in place of the arrow.
pub view OutcomeLabel(outcome: Outcome, outline: Outline) {
  <span class="outcome" class.is-move={outcome is :goes_to(_)}>
    match outcome {
      :goes_to(id) => {
        <Icon name={icons.arrow_right}/>
        <span><span class="sr-only">"Goes to "</span>{outline.name_of(id)}</span>
      }
      :stays => { <Icon name={icons.rotate_ccw}/>"Stays" }
      :cannot_happen => { <Icon name={icons.ban}/>"Can't happen" }
    }
  </span>
}

pub view OutcomeWithNote(answer: Answer, outline: Outline) {
  <OutcomeLabel outcome={answer.outcome} outline={outline}/>
  if not answer.note.is_blank() { <p>{answer.note}</p> }
}
