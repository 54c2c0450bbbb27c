view Page() {
  <main class="dark">
    <h1>"Anywhere but the Cake"</h1>
  </main>
}
