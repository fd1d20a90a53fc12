import icons { Icon }
import ../mornings { MorningNumber }
import ../saved
import ./play { Play }

pub view MorningScreen(number: MorningNumber) {
  <Play
    key={number}
    puzzle={mornings.numbered(number)}
    kept={saved.so_far.window(number)}
    byline="Morning {number} of {mornings.count}, from {mornings.neighbor}"
    on.arrange={saved.record(number, value)}
  >
    if number < mornings.count {
      <a class="button" href="?morning={number + 1}">
        "Next morning" <Icon name={icons.arrow_right}/>
      </a>
    } else {
      <a class="button" href="?view=street">
        "See the whole street" <Icon name={icons.arrow_right}/>
      </a>
    }
  </Play>
}
