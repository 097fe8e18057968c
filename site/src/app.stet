import ./motion
import ./picture/picture { Picture }

view Page() {
  <main class="dark">
    <h1>"Favors Come Back Around"</h1>
    <Picture/>
    <label>
      <input
        type="checkbox"
        role="switch"
        checked={motion.is_curled}
        on.change={motion.set_curled(checked)}
      />
      "Curl the street"
    </label>
  </main>
}
