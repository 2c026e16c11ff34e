import ./views/map { ValleyMap }

view Page() {
  <main><ValleyMap/></main>
}
