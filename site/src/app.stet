// A knitwear designer's book of corrections, which works out who needs to be told what.
import icons { Icon }
import site
import ./parts/knitting { Band }
import ./screens/desk { Desk }

const config = site.Config { base: "./" }

view Page() {
  <Band/>
  <div class="shell side">
    <header>
      <a class="brand" href="#"><Icon name={icons.volleyball}/>"Corrections Book"</a>
      <nav><a href="#" aria-current="page"><Icon name={icons.lamp_desk}/>"Desk"</a></nav>
    </header>
    <Desk/>
  </div>
}
