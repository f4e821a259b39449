import ./views/halls { Halls }

view Page() {
  <main class="museum dark">
    <section class="stage"><Halls/></section>
    <aside class="panel"><h1>"Museum of Every Picture"</h1></aside>
  </main>
}
