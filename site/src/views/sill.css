.sill {
  display: flex;
  flex-wrap: wrap;
  align-items: center;
  gap: 0.4rem 1rem;
  padding: 0.6rem 0.3rem 0;
}

p {
  display: flex;
  flex: 1 1 15rem;
  align-items: center;
  min-height: 2.7em;
  margin: 0;
  font-size: 1rem;
  line-height: 1.3;
}
