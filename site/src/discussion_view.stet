// The comments on a link, and the form for another.
import avatar { Avatar }
import widgets/relative_time { RelativeTime }
import ../../src/discussion { Comment }

pub view Discussion(quantity: Text, number: Int, comments: [Comment]) {
  <section class="discussion">
    <h2>"Discussion"</h2>
    if comments.is_empty() { <p class="muted">"Nobody has commented on this link."</p> }
    for i, comment in comments key i {
      <article class="comment">
        <Avatar name={comment.author}/>
        <div>
          <strong>{comment.author}</strong> " "
          <small class="muted"><RelativeTime at={comment.written_at} is_past={true}/></small>
          <p class="note">{comment.text}</p>
        </div>
      </article>
    }
    <form
      on.submit={
        await Server.discussion.add(quantity, number, form)
        form.reset()
      }
    >
      <textarea
        name="text"
        aria-label="Your comment"
        placeholder="Did you check it too? Say what you found."
        required
      ></textarea>
      <div><button>"Add comment"</button></div>
    </form>
  </section>
}
