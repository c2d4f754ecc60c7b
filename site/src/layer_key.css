button {
  display: flex;
  gap: 0.5rem;
  align-items: center;
  max-width: 100%;
  min-height: 1.5rem;
  padding: 0;
  text-align: start;
}
button::before {
  content: "";
  flex: none;
  width: 1.3rem;
  height: 0.8rem;
  background: var(--tint);
  border: 1px solid var(--ink);
}
button span { max-width: 9rem; overflow: hidden; text-overflow: ellipsis; }
button[aria-pressed="true"] { text-decoration: underline; }
.part-dug { display: block; }
.shrinkage { display: block; color: var(--madder); text-wrap: balance; }
p.hint { margin-top: 0.5rem; }
