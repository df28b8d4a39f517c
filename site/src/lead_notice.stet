// Tells a team why nobody is answering its requests.
import icons { Icon }

pub view DisabledLeadNotice() {
  <div class="alert warning" role="status">
    <Icon name={icons.user_x}/>
    <p>"The lead's account is disabled. Nobody can grant hours until staff enable it again."</p>
  </div>
}
