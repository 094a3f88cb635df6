.dye-bar {
  display: flex;
  width: 100%;
  height: 5px;
  overflow: hidden;
  border-radius: 3px;
  background: #8883;
  box-shadow: 0 0 0 1px #8884;
}

.dye-bar span { flex-basis: 0; min-width: 1px; }
