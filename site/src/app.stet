// The frame round every screen.
import calls { CallError }
import icons { Icon }
import router
import ./grave/grave
import ./grounds/grounds
import ./people/people
import ./people/person

pub view Layout(children: view()) {
  live area = router.segments().first() else ""

  <div class="shell">
    <header>
      <a class="brand" href="/">
        <img src="/stone.svg" alt=""/><span>"Who Holds This Grave"</span>
      </a>
      <nav>
        <a href="/" aria-current={if @area is "" | "graves" { "page" }}>
          <Icon name={icons.map}/>"Grounds"
        </a>
        <a href="/people" aria-current={if @area == "people" { "page" }}>
          <Icon name={icons.users}/>"People"
        </a>
      </nav>
    </header>
    <main>children()</main>
  </div>
}

view NotFound(error: CallError) at else in Layout {
  <title>"Not found"</title>
  <p class="empty">{error.message}</p>
}
