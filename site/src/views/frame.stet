// The bar and the page that every screen is drawn in.
import icons { Icon }
import router
import widgets/dialog
import widgets/toasts
import widgets/tooltips
import ../notebook

pub view Frame(children: view()) {
  live section = router.segments().first() else ""

  <div class="shell">
    <header>
      <a class="brand" href="/"><Icon name={icons.snowflake}/>"Freezer Meal Swap"</a>
      <nav aria-label="Steps">
        <Step href="/" icon={icons.chef_hat} is_current={@section == ""}>"Cooks"</Step>
        <Step href="/rank" icon={icons.list_ordered} is_current={@section == "rank"}>"Rank"</Step>
        <Step href="/swap" icon={icons.refresh_cw} is_current={@section == "swap"}>"Swap"</Step>
        <Step href="/labels" icon={icons.tag} is_current={@section == "labels"}>"Labels"</Step>
        <Step href="/past" icon={icons.archive} is_current={@section == "past"}>"Past months"</Step>
      </nav>
    </header>
    <main class="flow">
      if notebook.is_unreadable {
        <p class="alert warning">
          "The club that's saved in this browser can't be read. Open a backup if you have one, or start again."
        </p>
      }
      children()
    </main>
    <dialog.ConfirmDialog/>
    <toasts.ToastList/>
    <tooltips.Tooltips/>
  </div>
}

view Step(href: Href, icon: icons.Drawing, is_current: Bool, children: view()) {
  <a href={href} aria-current={if is_current { "page" }}>
    <Icon name={icon}/>children()
  </a>
}

// The later steps show this until there's something to trade.
pub view TooFewDishes() {
  <div class="empty">
    <h1>"It takes two dishes to swap"</h1>
    <p>"Add the cooks and what they brought, and then come back."</p>
    <a class="button primary" href="/">"Go to the cooks"</a>
  </div>
}
