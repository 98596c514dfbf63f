header { display: flex; flex-wrap: wrap; gap: 0.25rem; align-items: center; padding-block: 0.7rem }
h1 { display: flex; gap: 0.7rem; align-items: center; margin: 0 auto 0 0; font-size: 1.3rem }

/* This is the safelight over the bench. */
h1::before {
  content: "";
  width: 0.9rem;
  height: 0.9rem;
  border-radius: 50%;
  background: radial-gradient(circle, #ffc2a1, #ff4a2e 65%);
  box-shadow: 0 0 1.2rem 0.35rem #ff3b1f88;
}

.tools { display: flex; gap: 0.15rem }
