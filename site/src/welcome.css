.welcome { display: grid; grid-template-columns: repeat(auto-fit, minmax(18rem, 1fr)); gap: 2rem 3rem; align-content: center; align-items: center; max-width: 60rem; min-height: 100dvh; margin-inline: auto; padding: 1rem }
svg { width: 100%; height: auto; border-radius: 0.75rem }
