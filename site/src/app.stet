import ./tray { Tray }

view Page() {
  <main class="dark workshop">
    <header>
      <h1>"Any Outline " <em>"a Ruby"</em></h1>
      <p>"Draw a closed shape on the velvet, and it’s cut into a gem."</p>
    </header>
    <div class="velvet"><Tray/></div>
  </main>
}
