// What a visitor and a newcomer see, and how the market is explained.
import icons { Icon }
import ./sign_in { SignInForm }

// This takes the place of the whole Shell, whose own queries a visitor is refused.
pub view Welcome() {
  <main class="flow">
    <div class="welcome">
      <div class="poster">
        <hgroup>
          <h1>"Grain Call"</h1>
          <p>"Sealed offers. Sealed bids. One fair price for wheat, every day."</p>
        </hgroup>
        <Prairie/>
      </div>
      <SignInForm/>
    </div>
    <HowItWorks/>
  </main>
}

pub view WaitingNotice() {
  <div class="empty">
    <Icon name={icons.hourglass}/>
    <h1>"You're on the list"</h1>
    <p>"The market will show here once the manager has let you in as a farmer or a mill."</p>
    <button on.click={Server.sign_out("/")}>"Sign out"</button>
  </div>
}

pub view HowItWorks() {
  <section>
    <h2>"How the market works"</h2>
    <div class="columns steps">
      <div>
        <h3><Icon name={icons.lock}/>"Name your limit"</h3>
        <p>
          "Farmers name the least they'd take at their depot, and mills the most they'd pay at the rail terminal. Nobody else sees your order, and you can change it until the close."
        </p>
      </div>
      <div>
        <h3><Icon name={icons.scale}/>"One price is found"</h3>
        <p>
          "Once a day the manager closes the market. Hauling and the cooperative's fee are added to each offer, and the price is the one that trades the most grain."
        </p>
      </div>
      <div>
        <h3><Icon name={icons.truck}/>"Everyone trades at it"</h3>
        <p>
          "Mills pay that price, and farmers get it less hauling and the fee. Orders that beat it are filled, those tied at it share by size, and the rest lapse, unless you've set a later last day."
        </p>
      </div>
    </div>
  </section>
}

// A grain elevator and three hopper cars, over a field at sunset.
view Prairie() {
  <svg viewBox="0 0 600 200" aria-hidden="true" class="prairie">
    <circle cx="130" cy="128" r="58" fill="#f3c65f"/>
    <g fill="#f6f1e2">
      <path d="M430 140V62l16-20V22l14-14 14 14v20l16 20v78z"/>
      <path d="M494 140V96l22-16 22 16v44zM398 140v-24l28-14v38z"/>
      for x in [222, 278, 334] {
        <path d="M{x} 116h50v12l-6 7h-38l-6-7z"/>
        <circle cx={x + 10} cy="137" r="3"/>
        <circle cx={x + 40} cy="137" r="3"/>
      }
    </g>
    <path d="M456 26h8v10h-8zM451 116h18v24h-18z" fill="#21382c"/>
    <rect y="140" width="600" height="60" fill="#d9a93a"/>
    for furrow in 0..=20 {
      <path d="M{furrow * 30} 140L{furrow * 70 - 400} 200" stroke="#a86a0b" stroke-width="1.5"/>
    }
  </svg>
}
