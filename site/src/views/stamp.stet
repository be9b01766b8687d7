import ./hand { Hand }

pub view Stamp() {
  <strong class="stamp"><Hand text="Published!"/></strong>
}
