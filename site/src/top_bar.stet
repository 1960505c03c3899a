// The page's title, and the commands that apply to the whole plan.
import icons { Icon }
import ./help
import ./state/commands
import ./state/session

pub view TopBar() {
  <header>
    <h1>"Delivery Zone Outline"</h1>
    <p class="town-name">{session.town.name}</p>
    <Tool label="Undo" disabled={not session.can_undo} on.click={session.undo()}>
      <Icon name={icons.undo_2}/>
    </Tool>
    <Tool label="Redo" disabled={not session.can_redo} on.click={session.redo()}>
      <Icon name={icons.redo_2}/>
    </Tool>
    <Tool label="Back to a circle" on.click={commands.start_with_a_circle()}>
      <Icon name={icons.circle_dashed}/>
    </Tool>
    <button class="ghost" aria-label="New town" on.click={commands.move_to_a_new_town()}>
      <Icon name={icons.dices}/><span class="wide-only">"New town"</span>
    </button>
    <Tool label="How it works" on.click={help.run(:help)}>
      <Icon name={icons.circle_question_mark}/>
    </Tool>
  </header>
}

view Tool(label: Str, children: view(), ...button) {
  <button class="ghost icon" aria-label={label} data-tip={label} ...>children()</button>
}
