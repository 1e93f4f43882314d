import ./stage { Stage }

view Page() {
  <main class="dark">
    <header>
      <h1>"Manners for a Huddle"</h1>
      <p>"Three hundred penguins, one set of rules. You're scored on whoever ends up coldest."</p>
    </header>
    <Stage/>
  </main>
}
