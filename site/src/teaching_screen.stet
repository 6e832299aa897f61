// An instructor's own classes.
import icons { Icon }
import ../../src/classes
import ./class_card { ClassesByDay }
import ./layout { ForInstructors }

view TeachingScreen() at "/teaching" in ForInstructors {
  live mine = await Server.classes.mine()

  <title>"Teaching"</title>
  <header>
    <h1>"Teaching"</h1>
    <a class="button primary" href="/teaching/new"><Icon name={icons.plus}/>"Post a class"</a>
  </header>
  if @mine.is_empty() { <p class="empty">"You have no classes coming up."</p> }
  <ClassesByDay listings={@mine}/>
}
