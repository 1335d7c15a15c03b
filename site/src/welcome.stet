// What a visitor sees: what the app is for, and the way in.
import icons { Icon }
import ./sign_in { SignInForm }

pub view Welcome() {
  <main class="welcome">
    <div class="pitch">
      <h1>"Left Within Reach"</h1>
      <p>
        "Tick the routines you'll do on your own. Before your helper leaves, they get a list of what to bring down and where to put it."
      </p>
      <Shelves/>
    </div>
    <SignInForm/>
  </main>
}

view Shelves() {
  <div class="picture" aria-hidden="true">
    <div class="shelf">
      <Icon name={icons.blender}/>
      <Icon name={icons.book}/>
      <span class="going"><Icon name={icons.milk}/></span>
      <Icon name={icons.lamp}/>
    </div>
    <div class="low">
      <small>"Within reach"</small>
      <div class="shelf">
        <Icon name={icons.bath}/>
        <Icon name={icons.soup}/>
        <span class="coming"><Icon name={icons.arrow_down}/></span>
        <Icon name={icons.shirt}/>
      </div>
    </div>
  </div>
}
