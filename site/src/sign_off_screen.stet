// Where the lab chief reads a certificate as it will be, and signs it.
import calls
import locale
import router
import ../../share/words
import ../../src/certificates
import ./certificate_sheet { CertificateSheet }
import ./shell { Shell }

view SignOffScreen(number: Int) at "/pours/{number}/sign" in Shell {
  live preview = await Server.certificates.preview(number)
  live decision = calls.deciding_on(@preview.revision)
  live mark = words.pour_mark(number)

  <title>"Sign off {@mark}"</title>
  <header>
    <hgroup>
      <h1>"Sign off {@mark}"</h1>
      if @preview.prospect is :ready(_, _) {
        <p>"This is the certificate as it will be. It isn't signed or numbered yet."</p>
      }
    </hgroup>
    <a class="button" href="/pours/{number}">"Back to {@mark}"</a>
  </header>
  match @preview.prospect {
    :not_ready(reason) => <p class="alert warning" role="alert">{reason}</p>
    :ready(contents, _) => <article class="card certificate">
      <CertificateSheet contents={contents}>
        <p>"To be signed by {contents.signed.name} on {locale.date(contents.signed.day)}"</p>
      </CertificateSheet>
    </article>
  }

  // The remark outlasts a time when the pour isn't ready. The server says when one is needed, so
  // that a chief whose pass has just become a failure is told that first.
  <form
    class="form-card"
    hidden={@preview.prospect is :not_ready(_)}
    on.submit={
      issued = await Server.certificates.sign(number, @decision.seen, form)
      router.replace("/certificates/{issued}")
    }
  >
    <div>
      <label>
        "Remark" <textarea name="remark" rows="3" aria-describedby="remark-hint"></textarea>
      </label>
      <small id="remark-hint" class="muted">
        "Up to 500 characters. It's needed unless the finding is “Passed”."
      </small>
    </div>
    if @preview.prospect is :ready(_, discards) {
      <p class="discards">"Signing will discard {words.cubes(discards)}, and lock the pour."</p>
    }
    <footer><button class="primary">"Sign the certificate"</button></footer>
  </form>
}
