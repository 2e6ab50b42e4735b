.welcome { display: grid; grid-template-columns: repeat(auto-fit, minmax(min(24rem, 100%), 1fr)); min-height: 100dvh }
.cover { display: grid; align-content: center; gap: 1.25rem; padding: clamp(1.5rem, 6vw, 5rem); background: #16324f; color: #f7f3ea }
.cover :global(svg) { width: 3rem; height: 3rem; color: #e8b45a }
h1 { font-size: clamp(2rem, 4.5vw, 3.5rem); line-height: 1.1 }
p { max-width: 30rem; font-size: 1.15rem; color: #d3dce6 }
.way-in { display: grid; align-content: center; padding: 1.5rem }
h1, p { margin: 0 }
