// A certificate on a page of its own, without the app's menus, to read and to print.
import icons { Icon }
import locale
import page { Window }
import ../../share/words
import ../../src/certificates
import ./certificate_sheet { CertificateSheet }
import ./layout { Layout }

view CertificateScreen(number: Int) at "/certificates/{number}" in Layout {
  live issued = await Server.certificates.one(number)
  live contents = @issued.contents
  live mark = words.certificate_mark(number)

  // Otherwise one that was left open could be printed as in force after it's withdrawn.
  task live { await Server.follow_changes() }

  <title>"Certificate {@mark}{if @issued.withdrawal is none { "" } else { " (Withdrawn)" }}"</title>
  <main class="paper stack">
    <div class="row tools">
      <a href="/pours/{@contents.pour}">"Back to {words.pour_mark(@contents.pour)}"</a>
      <button class="end" on.click={Window.print()}><Icon name={icons.printer}/>"Print"</button>
    </div>
    <article class="certificate">
      <hgroup><h1>"Certificate {@mark}"</h1><p>"Concrete cube tests"</p></hgroup>
      if @issued.withdrawal is some(withdrawal) {
        <p class="withdrawal">
          <strong>"Withdrawn"</strong>
          " by {withdrawal.by.name} on {locale.date(withdrawal.by.day)}: {withdrawal.reason}"
        </p>
        <div class="watermark" aria-hidden="true"><span>"Withdrawn"</span></div>
      }
      <CertificateSheet contents={@contents}>
        if @issued.remark is some(remark) { <p class="remark">{remark}</p> }
        <p class="signature">
          "Signed by {@contents.signed.name} on {locale.date(@contents.signed.day)}"
        </p>
      </CertificateSheet>
    </article>
  </main>
}
