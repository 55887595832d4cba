import icons { Icon }
import ./views/follow_screen { FollowScreen }

view Page() {
  <div class="app">
    <header class="masthead">
      <h1><Icon name={icons.mail_question_mark}/>"Why did I get this?"</h1>
    </header>
    <main><FollowScreen/></main>
  </div>
}
