// What's said between the evenings of a long harvest.
import ./card_parts { MainButton, Notice, StudyButton, WatchButton, account }
import ./countryside { HarvestNumber }
import ./giving_up { GiveUpCard }
import ./invitation
import ./long_harvest { LongHarvest, losses_to_end }
import ./saved
import ./session
import ./shared_harvest
import ./sharing { SharingFooter }

pub view Chooser(suggested: HarvestNumber) {
  var typed = "{suggested}"
  var is_refused = false

  fn begin() {
    number = long_harvest.read_number(@typed)
    @is_refused = number is none
    if number is some(chosen) { session.begin_harvest(chosen) }
  }

  <Notice title="The long harvest">
    <p>
      "New valleys, one after another, until {losses_to_end} bales are lost. The same number always gives the same valleys, so you can race a friend."
    </p>
    if shared_harvest.current is some(harvest) and not harvest.is_over() {
      <p>"A new one drops harvest {harvest.number}, with its score of {harvest.score}."</p>
    }
    <form on.submit={begin()}>
      <label>
        "Harvest number"
        <input
          inputmode="numeric"
          autocomplete="off"
          aria-invalid={@is_refused}
          value={edit @typed}
        />
      </label>
      <MainButton>"Begin"</MainButton>
      if shared_harvest.current is not none {
        <button type="button" on.click={session.open_harvest()}>"Back"</button>
      }
    </form>
    if @is_refused {
      <p class="refusal" role="alert">"That isn’t a whole number from 1 to 9999."</p>
    }
  </Notice>
}

pub view LongCard(harvest: LongHarvest) {
  if harvest.is_over() {
    <LastCard harvest={harvest}/>
  } else if harvest.stage is :driven(_) {
    <Elsewhere harvest={harvest}/>
  } else if session.phase == :finished {
    <LongOutcome harvest={harvest}/>
  } else {
    <LongBriefing harvest={harvest}/>
  }
}

view LongBriefing(harvest: LongHarvest) {
  <Notice title="Harvest {harvest.number}, evening {harvest.evening}">
    <p>
      "Bring in {session.game.bales} bales. "
      if session.game.setting.perches.size > 1 { "The cat won’t lie still. " }
      "You have one try: once you set off, giving up, reloading or closing the page loses them all, even those at home, and ends the harvest."
    </p>
    <SharingFooter number={harvest.number} key={harvest.number}>
      <MainButton on.click={session.set_off()}>"Set off"</MainButton>
      <StudyButton/>
      <NewButton/>
    </SharingFooter>
  </Notice>
}

view NewButton() {
  <button on.click={session.choose_harvest()}>"New harvest"</button>
}

view Elsewhere(harvest: LongHarvest) {
  <GiveUpCard title="Evening {harvest.evening} is being driven in another tab">
    <p>"Finish it there. Giving up, or closing that tab, loses its bales and ends the harvest."</p>
    if invitation.waiting is some(number) {
      <p>"The link to harvest {number} will wait until this evening is over."</p>
    }
  </GiveUpCard>
}

view LongOutcome(harvest: LongHarvest) {
  live tally = session.game.tally()

  <Notice
    title={
      if @tally.delivered == session.game.bales {
        "Every bale is home!"
      } else {
        "The harvest goes on"
      }
    }
  >
    <p>{account(@tally)}</p>
    <footer>
      <MainButton on.click={session.open_harvest()}>"On to evening {harvest.evening}"</MainButton>
      <WatchButton/>
    </footer>
  </Notice>
}

view LastCard(harvest: LongHarvest) {
  <Notice title="Harvest {harvest.number} is over">
    <p class="scores">
      "You scored " <strong>{harvest.score}</strong> ", with {harvest.lost} lost. "
      match saved.best {
        some(best) => {
          "Your best is " <strong>{best.score}</strong> ", from harvest {best.number}."
        }
        none => "Your best is still 0."
      }
    </p>
    if harvest.stage == :given_up {
      <p>
        "Evening {harvest.evening} wasn’t finished, so all {session.game.bales} of its bales were lost."
      </p>
    } else if session.phase == :finished {
      <p>"This evening: {account(session.game.tally())}"</p>
    }
    <SharingFooter number={harvest.number} key={harvest.number}>
      <MainButton on.click={session.begin_harvest(harvest.number)}>
        "Harvest {harvest.number} again"
      </MainButton>
      <NewButton/>
      <WatchButton/>
    </SharingFooter>
  </Notice>
}
