// The debts that the next parents have to pay, with a column for each gene.
import ../penciling
import ../rules/debts { Debt }
import ../rules/readings { Account }
import ../rules/words
import ./beads { Bead, BeadOf }

pub view Ledger(accounts: [Account]) {
  <section class="ledger" aria-label="Debts">
    <h2>
      "What the kits are owed"
      <small>"Each kit gets one bead of every gene from each parent."</small>
    </h2>
    <div class="accounts">
      for account in accounts {
        <div data-gene={account.gene.name}>
          <h3>{account.gene.label}<small>{words.rule(account.gene)}</small></h3>
          <ul>
            for at, entry in account.entries key at {
              <li>
                <DebtBeads debt={entry.debt}/>
                <span>
                  <span class="debt">{words.debt(entry.debt)}</span>
                  <small>{entry.kits.join(", ")}</small>
                </span>
              </li>
            }
          </ul>
          if account.unchecked is some(heir) {
            <p class="unchecked">
              "You didn't check what {heir.card.name} hides."
              if penciling.column(heir, account.gene).mark is some(allele) {
                " You penciled {allele.name}."
              }
            </p>
          }
        </div>
      }
    </div>
  </section>
}

view DebtBeads(debt: Debt) {
  <span class="coins">
    match debt {
      :from_either(allele) | :from_mother(allele) => <Bead allele={allele}/>
      :from_both(allele) => {
        <Bead allele={allele}/>
        <Bead allele={allele}/>
      }
      :one_from_each(allele, others) => {
        <Bead allele={allele}/>
        <BeadOf alleles={others}/>
      }
    }
  </span>
}
