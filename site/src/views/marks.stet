// Stars, coins and swatches, which both the orders and the swatch book show.
import colors { Color }
import icons { Icon }
import ./picture { Picture }
import ../paint/swatch

pub view Stars(count: Int) {
  <span class="stars" role="img" aria-label={count.with_noun("star", "stars")}>
    for star in 0..3 { <span class.earned={star < count}>"★"</span> }
  </span>
}

pub view Coins(count: Int) {
  <span class="coins">
    <Icon name={icons.coins}/>"{count}"<span class="sr-only">" coins"</span>
  </span>
}

pub view Blot(color: Color, seed: Int) {
  <Picture
    subject={(color, seed)}
    width={swatch.width}
    height={swatch.height}
    aria-hidden="true"
    on.paint={swatch.paint_swatch(value, color, seed)}
  />
}
