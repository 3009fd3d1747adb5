// Every policy that the user may see.
import ../../src/account
import ../../src/policies
import ./layout { Shell }
import ./policy_forms { SubmitButton }
import ./policy_table { PolicyTable }
import ./unlinked { NotLinked, is_unlinked }

view PoliciesScreen() at "/policies" in Shell {
  live me = await Server.account.me()
  live listed = await Server.policies.list()

  <title>"Policies"</title>
  <header>
    <hgroup>
      <h1>"Policies"</h1>
      <p>
        "A policy counts once the office has verified it."
        if @me.is_office { " To enter one yourself, open its subcontractor." }
      </p>
    </hgroup>
    if @me.employer is some(company) { <SubmitButton company={company}/> }
  </header>
  if is_unlinked(@me) {
    <NotLinked things="policies"/>
    return
  }

  <PolicyTable policies={@listed} shows_company={@me.is_office}/>
}
