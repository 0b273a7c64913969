// The story of a chase so far, street by street.
import ../rules/chase { Chase }
import ../rules/round { Round }
import ../rules/route { District }

// A column for each phrase, which is as tall as the cart's lead was.
pub view Progress(chase: Chase) {
  <ol class="streets" aria-label="The cart's lead in each phrase">
    for district in District.all {
      <li class.here={district == chase.round.phrase.district}>
        <div class="phrases">
          for i, phrase in chase.route.phrases key i {
            if phrase.district != district { continue }
            if chase.done.get(i) is some(done) {
              <FinishedPhrase done={done}/>
            } else if i == chase.done.size and not chase.is_over() {
              <span class="phrase current {chase.lead.gap.name}"></span>
            } else {
              <span class="phrase"></span>
            }
          }
        </div>
        {district.title}
      </li>
    }
  </ol>
}

view FinishedPhrase(done: Round) {
  live summary =
    "{done.gap.words}, {done.verdict().name}: {done.landed()} of {done.marks.size} steps"

  <span
    class="phrase {done.gap.name} {done.verdict().name}"
    role="img"
    title={@summary}
    aria-label={@summary}
  >
    <span class="fraction"><span>{done.landed()}</span><span>{done.marks.size}</span></span>
  </span>
}
