// The two kinds of screen: one that everybody may look at, and one for a single sibling.
import icons { Icon }

pub view SharedFrame(children: view()) {
  <div class="shared light">
    <div class="bunting"></div>
    children()
    <footer>
      <Icon name={icons.users}/>
      "Everybody may look at this screen. Nothing leaves this device."
    </footer>
  </div>
}

pub view PrivateFrame(name: Str, on.leave, children: view()) {
  <div class="private dark">
    <header class="bar">
      <span><Icon name={icons.eye_off}/>"For {name}’s eyes only"</span>
      <button class="ghost small" on.click={on.leave()}>"Leave"<Icon name={icons.x}/></button>
    </header>
    children()
  </div>
}

// A screen's heading, which takes the focus so that a screen reader announces the new screen.
pub view Title(eyebrow: Str, heading: Str, children: view()) {
  <header class="title">
    <p class="eyebrow">{eyebrow}</p>
    <h1 tabindex="-1" autofocus>{heading}</h1>
    <p class="lede">children()</p>
  </header>
}
