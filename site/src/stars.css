/* Two squares, one turned by 45 degrees. */
.star {
  display: inline-grid;
  flex: none;
  place-items: center;
  width: var(--star-size, 2.2rem);
  height: var(--star-size, 2.2rem);
  clip-path: polygon(50% 0, 64.6% 14.6%, 85.4% 14.6%, 85.4% 35.4%, 100% 50%, 85.4% 64.6%, 85.4% 85.4%, 64.6% 85.4%, 50% 100%, 35.4% 85.4%, 14.6% 85.4%, 14.6% 64.6%, 0 50%, 14.6% 35.4%, 14.6% 14.6%, 35.4% 14.6%);
  color: #fff;
  font-size: calc(var(--star-size, 2.2rem) * 0.35);
  font-weight: 700;
  line-height: 1;
  print-color-adjust: exact;
}

.score-5 { background: #14665a }
.score-4 { background: #8fc0a0; color: #10281c }
.score-3 { background: #e8c066; color: #33250a }
.score-2 { background: #e08d55; color: #331405 }
.score-1 { background: #9c2f22 }
.due { background: var(--primary); color: var(--primary-foreground) }
.missed { background: repeating-linear-gradient(135deg, var(--accent) 0 3px, var(--secondary) 3px 6px); color: var(--muted-foreground) }
.lost { background: var(--foreground); color: var(--background); font-size: calc(var(--star-size, 2.2rem) * 0.5) }
.before-recorded { background: var(--border); scale: 0.4 }
.to-come { background: var(--secondary) }

.strip { display: inline-flex; flex-wrap: wrap; gap: 1px; vertical-align: middle }

/* This lifts each star above the link that covers its row, so that its tooltip shows. */
.strip > span { position: relative; z-index: 1; display: flex }

/* A mark leans on its own star, and not on the next. */
.mark { margin: -0.2rem 0.15rem 0 -0.2rem; line-height: 1 }
