.tickets { display: grid; grid-template-columns: repeat(auto-fill, minmax(min(100%, 28rem), 1fr)); gap: 1rem }
.ticket { display: flex; overflow: hidden; border: 1px solid var(--border); border-radius: .75rem; background: var(--card); color: inherit; text-decoration: none }
.ticket:hover { border-color: var(--primary) }
.journey { display: grid; flex: 1; gap: .3rem; min-width: 0; padding: 1rem 1.1rem }
.journey > * { margin: 0 }
.journey .row { margin-top: .4rem }
.stub { display: grid; place-content: center; gap: .2rem; width: clamp(7.75rem, 28%, 10rem); padding: .5rem; border-inline-start: 3px dotted var(--card); background: var(--livery); color: white; text-align: center }
.stub small { color: var(--stripe); letter-spacing: .04em; overflow-wrap: anywhere }
.stub b { font-size: 1.15rem }
.stub span { font-size: .87rem }
