import ./stage { Stage }

view Page() {
  <main><Stage/></main>
}
