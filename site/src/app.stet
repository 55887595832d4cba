import icons { Icon }
import widgets/tabs
import ./question { Screen }
import ./views/follow_screen { FollowScreen }
import ./views/trace_screen { TraceScreen }

view Page() {
  <div class="app">
    <header class="masthead">
      <h1><Icon name={icons.mail_question_mark}/>"Why did I get this?"</h1>
      <tabs.Tabs
        id="screens"
        aria-label="Screens"
        items={Screen.all}
        selected={question.screen}
        on.select={question.go_to(value)}
      >
        view label(screen) { {screen.label} }
      </tabs.Tabs>
    </header>
    <main>
      <tabs.Panel id="screens" class="screen">
        match question.screen {
          :follow => <FollowScreen/>
          :trace => <TraceScreen/>
        }
      </tabs.Panel>
    </main>
  </div>
}
