import widgets/toasts
import ./views/brushing { Brushing }

view Page() {
  <div class="page">
    <header class="masthead">
      <hgroup>
        <h1>"Stripes for the Zebra Suit"</h1>
        <p>"The escape drill is today, and you're the zebra."</p>
      </hgroup>
    </header>
    <main><Brushing/></main>
    <toasts.ToastList/>
  </div>
}
