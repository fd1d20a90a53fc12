// The mornings as a terrace of houses, whose windows show the signs that have been lit.
import ../mornings { MorningNumber }
import ../paint/glass { Glass }
import ../pane { Pane }
import ../saved
import ./shell { Shell }

pub view Street() {
  <Shell title="Mornings">
    <main class="street">
      <h1>"Eighteen mornings"</h1>
      <p>"{saved.so_far.count_lit()} of {mornings.count} signs lit. Knock on any door."</p>
      <ol>
        for number in 1..=mornings.count { <li><House number={number}/></li> }
      </ol>
    </main>
  </Shell>
}

view House(number: MorningNumber) {
  live puzzle = mornings.numbered(number)
  live is_lit = saved.so_far.lit.has(number)

  <a class="house" class.glowing={@is_lit} href="?morning={number}">
    <span class="casement">
      if @is_lit { <Glass pane={Pane(@puzzle.sign.answer)}/> }
    </span>
    <span class="door">"{number} "</span>
    <span class="nameplate">{@puzzle.title}</span>
    if @is_lit { <span class="sr-only">" (lit)"</span> }
  </a>
}
