// The bar and the page that every screen is drawn in.
import icons { Icon }
import router
import widgets/dialog

pub view Frame(children: view()) {
  live section = router.segments().first() else ""

  <div class="shell">
    <header>
      <a class="brand" href="/"><Icon name={icons.snowflake}/>"Freezer Meal Swap"</a>
      <nav aria-label="Steps">
        <a href="/" aria-current={if @section == "" { "page" }}>
          <Icon name={icons.chef_hat}/>"Cooks"
        </a>
      </nav>
    </header>
    <main class="flow">children()</main>
    <dialog.ConfirmDialog/>
  </div>
}
