import ./panels/theater { Theater }

view Page() {
  <main class="dark">
    <header>
      <hgroup>
        <h1>"Favors " <em>"Come Back Around"</em></h1>
        <p>
          "Hang your street’s good turns as beads, and lift out the ones that came full circle."
        </p>
      </hgroup>
    </header>
    <Theater/>
  </main>
}
